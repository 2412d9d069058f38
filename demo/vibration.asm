; Once in each frame, reads how much power a machine's vibration has, and sends its square root,
; which is the amplitude. The radio may only be used in this machine's own slot. Each frame has
; either one message or the lamp, and never both.

frame = 1000
slot_length = 200
airtime = 20
send_cost = 4

setup = 0       ; input: where this machine's slot starts in the frame
sensor = 1      ; input
radio = 9       ; output
lamp = 1        ; output, for a technician

        set r1, frame
        recv r2, setup

next_frame:
        slot r1, r2
        ; Opening the budget takes the slot's first cycle, and the message needs its last ones.
        budget slot_length - send_cost - airtime - 1, overrun

        set r4, 0
        budget 100, report                  ; If the sensor is silent, report 0.
        recv r3, sensor
        end

        budget 150, report                  ; If this takes too long, report the root so far.
        set r5, 1
root:   blt r3, r5, found                   ; A square is a sum of odd numbers.
        sub r3, r3, r5
        add r5, r5, 2
        add r4, r4, 1
        jump root
found:  end

        ; The budget has left time to send, so it ends first. An `end` that came after the `send`
        ; could be trapped, and light the lamp when the message had already gone.
report: end
        send r4, radio
        jump next_frame

overrun:                                    ; No message would fit now, so stay off the air.
        set r4, 1
        send r4, lamp
        jump next_frame
