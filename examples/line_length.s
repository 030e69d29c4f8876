; Finds the length of the data's first line, and never checks for the data's end.
; If the newline is the last byte, iterations beyond it read outside memory, and that's hidden.
; If there's no newline, the fault is real.
newline = 10

        mov  r15, newline
        loop r3
        ld8  r4, [r1+r3]
        beq  r4, r15, done
        next

done:   exit
        out  r3
        halt
