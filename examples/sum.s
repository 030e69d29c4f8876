; Adds up the data's bytes, 16 to an iteration.
; No iteration loads the total, so none of them depends on another.
total = 0

        loop r3
        shl  r3, r3, 4
        bge  r3, r2, done
        add  r8, r3, 16
        blt  r8, r2, byte
        mov  r8, r2

byte:   ld8  r4, [r1+r3]
        stadd r4, [total]
        add  r3, r3, 1
        blt  r3, r8, byte
        next

done:   exit
        ld64 r4, [total]
        out  r4
        halt
