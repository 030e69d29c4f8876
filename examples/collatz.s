; Finds the number up to 10,000 whose Collatz sequence is longest, and how many steps it has.
; Every iteration reads the record so far, but few change it, so this runs well in parallel.
record = 0
holder = 8

        mov  r15, 10000
        mov  r14, 1
        loop r3
        bge  r3, r15, done
        add  r3, r3, 1
        mov  r4, r3
        mov  r5, 0

step:   beq  r4, r14, check
        add  r5, r5, 1
        and  r6, r4, 1
        bne  r6, r0, odd
        shr  r4, r4, 1
        jmp  step
odd:    mul  r4, r4, 3
        add  r4, r4, 1
        jmp  step

check:  ld64 r6, [record]
        bge  r6, r5, skip
        st64 r5, [record]
        st64 r3, [holder]
skip:   next

done:   exit
        ld64 r3, [holder]
        out  r3
        ld64 r3, [record]
        out  r3
        halt
