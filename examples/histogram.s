; Finds the data's commonest byte, and how often it occurs.
; Iterations only collide when the same byte comes twice in a short stretch.
counts = 0

        loop r3
        bge  r3, r2, counted
        ld8  r4, [r1+r3]
        shl  r4, r4, 3
        ld64 r5, [r4+counts]
        add  r5, r5, 1
        st64 r5, [r4+counts]
        next
counted: exit

most = counts + 2048
winner = most + 8

        mov  r15, 256
        loop r3
        bge  r3, r15, done
        shl  r4, r3, 3
        ld64 r5, [r4+counts]
        ld64 r6, [most]
        bge  r6, r5, skip
        st64 r5, [most]
        st64 r3, [winner]
skip:   next

done:   exit
        ld64 r3, [winner]
        out  r3
        ld64 r3, [most]
        out  r3
        halt
