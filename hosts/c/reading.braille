⠀⠀⠀⠀⠀⠀⠀⠀⠀⠀⠠⠮⠀⠠⠇⠊⠛⠓⠹⠳⠎⠑⠀⠀⠀⠀⠀⠀⠀⠀⠀⠀
⠀⠀⠠⠐⠍⠀⠯⠀⠠⠊⠀⠺⠢⠞⠀⠳⠞⠀⠞⠕⠀⠮⠀⠇⠊⠛⠓⠹⠳⠎⠑⠀
⠕⠝⠀⠼⠉⠀⠠⠍⠁⠽⠲⠀⠠⠐⠮⠀⠜⠑⠀⠼⠁⠁⠃⠀⠌⠑⠏⠎⠂⠀⠯⠀
⠽⠀⠉⠁⠝⠄⠞⠀⠌⠕⠏⠀⠿⠀⠃⠗⠂⠹⠂⠀⠃⠑⠉⠁⠥⠎⠑⠀⠮⠀⠏⠀
⠃⠑⠓⠔⠙⠀⠽⠀⠺⠀⠝⠀⠺⠁⠊⠞⠲⠀⠀⠀⠀⠀⠀⠀⠀⠀⠀⠀⠀⠀⠀⠀
⠀⠀⠠⠮⠀⠅⠑⠑⠏⠻⠀⠺⠁⠎⠀⠁⠀⠋⠗⠀⠷⠀⠓⠻⠎⠲⠀⠠⠶⠠⠑⠀
⠝⠊⠛⠓⠞⠀⠠⠊⠀⠇⠊⠛⠓⠞⠀⠮⠀⠇⠁⠍⠏⠂⠠⠶⠀⠓⠑⠀⠀⠀⠀⠀
⠀⠀⠀⠀⠀⠀⠀⠀⠀⠀⠀⠀⠀⠀⠀⠀⠀⠀⠀⠀⠀⠀⠀⠀⠀⠀⠀⠀⠀⠀⠼⠁

⠎⠁⠊⠙⠂⠀⠠⠶⠯⠀⠑⠀⠍⠕⠗⠝⠬⠀⠠⠊⠀⠏⠥⠞⠀⠭⠀⠳⠞⠲⠀⠀
⠠⠞⠀⠊⠎⠀⠮⠀⠱⠕⠇⠑⠀⠷⠀⠍⠽⠀⠅⠲⠠⠶⠀⠀⠀⠀⠀⠀⠀⠀⠀⠀
⠀⠀⠀⠀⠀⠀⠀⠀⠀⠀⠀⠀⠀⠀⠀⠀⠀⠀⠀⠀⠀⠀⠀⠀⠀⠀⠀⠀⠀⠀⠀⠀
⠀⠀⠀⠀⠀⠀⠀⠀⠀⠀⠠⠉⠕⠍⠬⠀⠠⠓⠕⠍⠑⠀⠀⠀⠀⠀⠀⠀⠀⠀⠀⠀
⠀⠀⠠⠺⠑⠀⠓⠁⠙⠀⠞⠑⠁⠀⠔⠀⠮⠀⠉⠁⠋⠘⠌⠑⠂⠀⠯⠀⠀⠀⠀⠀
⠺⠁⠞⠡⠫⠀⠮⠀⠋⠊⠩⠬⠀⠃⠕⠁⠞⠎⠀⠉⠕⠍⠑⠀⠔⠀⠾⠀⠮⠀⠀⠀
⠞⠊⠙⠑⠲⠀⠠⠕⠝⠑⠀⠺⠁⠎⠀⠉⠁⠇⠇⠫⠀⠀⠀⠀⠀⠀⠀⠀⠀⠀⠀⠀
⠀⠀⠀⠀⠀⠀⠀⠀⠀⠀⠀⠀⠀⠀⠀⠀⠀⠀⠀⠀⠀⠀⠀⠀⠀⠀⠀⠀⠀⠀⠼⠃

⠠⠝⠊⠈⠿⠃⠙⠁⠈⠿⠁⠲⠀⠠⠊⠀⠹⠔⠅⠀⠠⠊⠀⠺⠳⠇⠙⠀⠇⠀⠞⠕
⠛⠀⠐⠮⠀⠁⠛⠁⠔⠀⠱⠢⠀⠮⠀⠺⠂⠮⠗⠀⠊⠎⠀⠺⠜⠍⠻⠂⠀⠯⠀⠀
⠉⠳⠝⠞⠀⠮⠀⠌⠑⠏⠎⠀⠕⠝⠀⠮⠀⠺⠁⠽⠀⠙⠪⠝⠲⠀⠀⠀⠀⠀⠀⠀
⠀⠀⠀⠀⠀⠀⠀⠀⠀⠀⠀⠀⠀⠀⠀⠀⠀⠀⠀⠀⠀⠀⠀⠀⠀⠀⠀⠀⠀⠀⠀⠀
⠀⠀⠀⠀⠀⠀⠀⠀⠀⠀⠀⠀⠀⠀⠀⠀⠀⠀⠀⠀⠀⠀⠀⠀⠀⠀⠀⠀⠀⠀⠀⠀
⠀⠀⠀⠀⠀⠀⠀⠀⠀⠀⠀⠀⠀⠀⠀⠀⠀⠀⠀⠀⠀⠀⠀⠀⠀⠀⠀⠀⠀⠀⠀⠀
⠀⠀⠀⠀⠀⠀⠀⠀⠀⠀⠀⠀⠀⠀⠀⠀⠀⠀⠀⠀⠀⠀⠀⠀⠀⠀⠀⠀⠀⠀⠀⠀
⠀⠀⠀⠀⠀⠀⠀⠀⠀⠀⠀⠀⠀⠀⠀⠀⠀⠀⠀⠀⠀⠀⠀⠀⠀⠀⠀⠀⠀⠀⠼⠉

