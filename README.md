# punctual

A simulator for an invented processor whose instructions can wait for an exact time, set nested
deadlines and trap on the very cycle that one is missed.
