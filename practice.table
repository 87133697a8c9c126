# A practice table. It borrows ideas from English braille, but it is made up, and is no official code.
# README.md describes the notation.

capital_sign      6
number_sign       3456
letter_sign       56
continuation_sign 5       # ends a line in the middle of a word
unknown_sign      4-123456   # goes on both sides of an unknown character's number
bad_byte_sign     45-123456  # goes on both sides of a byte that isn't UTF-8

letter a 1
letter b 12
letter c 14
letter d 145
letter e 15
letter f 124
letter g 1245
letter h 125
letter i 24
letter j 245
letter k 13
letter l 123
letter m 134
letter n 1345
letter o 135
letter p 1234
letter q 12345
letter r 1235
letter s 234
letter t 2345
letter u 136
letter v 1236
letter w 2456
letter x 1346
letter y 13456
letter z 1356
letter é 45-34-15

digit 1 1
digit 2 12
digit 3 14
digit 4 145
digit 5 15
digit 6 124
digit 7 1245
digit 8 125
digit 9 24
digit 0 245

joiner ' 3
joiner ’ 3
sign , 2
sign ; 23
sign : 25
sign . 256
sign ! 235
sign ? 236
sign - 36
sign – 6-36
sign — 5-6-36
sign " 6-2356
sign “ 45-236
sign ” 45-356
sign ‘ 6-236
sign ( 5-126
sign ) 5-345
sign / 456-34
sign # 456-1456
sign * 5-35
sign + 5-235
sign = 5-2356
sign % 46-356
sign & 4-12346
sign $ 4-234

# Whole words
word but 12
word can 14
word do 145
word every 15
word from 124
word go 1245
word have 125
word just 245
word knowledge 13
word like 123
word more 134
word not 1345
word people 1234
word quite 12345
word rather 1235
word so 234
word that 2345
word us 136
word very 1236
word will 2456
word it 1346
word you 13456
word about 1-12
word braille 12-1235-123
word friend 124-1235

# A letter on its own gets the letter sign, so that "vitamin c" isn't read as "vitamin can".
word b 56-12
word c 56-14
word d 56-145
word e 56-15
word f 56-124
word g 56-1245
word h 56-125
word j 56-245
word k 56-13
word l 56-123
word m 56-134
word n 56-1345
word p 56-1234
word q 56-12345
word r 56-1235
word s 56-234
word t 56-2345
word u 56-136
word v 56-1236
word w 56-2456
word x 56-1346
word y 56-13456

# Groups of letters
anywhere and 12346
anywhere for 123456
anywhere of 12356
anywhere the 2346
anywhere with 23456
anywhere there 5-2346
anywhere mother 5-134
anywhere ch 16
anywhere sh 146
anywhere th 1456
anywhere wh 156
anywhere st 34
anywhere ar 345
anywhere ed 1246
anywhere er 12456
anywhere ou 1256
anywhere ow 246
anywhere en 26
anywhere in 35
start con 25
start dis 256
middle ea 2
middle+end ing 346
middle+end tion 56-1345
middle+end ness 56-234

# An exception is a longer rule. This one keeps "sh" out of "mishap".
word+start mishap 134-24-234-125-1-1234
