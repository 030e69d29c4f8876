; Works out the data's 32-bit FNV-1a hash.
; Each iteration needs the result of the one before, so more cores do little for it.
hash = 0

        mov  r4, 0x811c9dc5 - 0x100000000
        st32 r4, [hash]
        loop r3
        bge  r3, r2, done
        ld8  r5, [r1+r3]
        ld32 r4, [hash]
        xor  r4, r4, r5
        mul  r4, r4, 16777619
        st32 r4, [hash]
        next

done:   exit
        ld32 r4, [hash]
        out  r4
        halt
