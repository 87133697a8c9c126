⠀⠀⠀⠀⠀⠀⠀⠠⠮⠀⠠⠅⠑⠑⠏⠻⠀⠀⠀⠀⠀⠀⠀⠀
⠀⠀⠠⠁⠝⠎⠺⠻⠀⠑⠁⠡⠀⠟⠥⠑⠌⠊⠕⠝⠲⠀⠀⠀
⠀⠀⠀⠀⠀⠀⠀⠀⠀⠀⠀⠀⠀⠀⠀⠀⠀⠀⠀⠀⠀⠀⠀⠀
⠼⠁⠲⠀⠠⠱⠕⠀⠅⠑⠏⠞⠀⠮⠀⠇⠊⠛⠓⠞⠀⠁⠞⠀
⠀⠀⠀⠀⠝⠊⠛⠓⠞⠂⠀⠯⠀⠱⠕⠀⠇⠊⠞⠀⠮⠀⠀⠀
⠀⠀⠀⠀⠇⠁⠍⠏⠀⠁⠞⠀⠎⠊⠭⠦⠀⠀⠀⠀⠀⠀⠀⠀
⠀⠀⠁⠲⠀⠠⠞⠕⠍⠀⠀⠀⠀⠀⠀⠀⠀⠀⠀⠀⠀⠀⠀⠀
⠀⠀⠰⠃⠲⠀⠁⠀⠋⠗⠀⠷⠀⠮⠀⠕⠇⠙⠀⠅⠑⠑⠏⠻
⠀⠀⠀⠀⠀⠀⠀⠀⠀⠀⠀⠀⠀⠀⠀⠀⠀⠀⠀⠀⠀⠀⠀⠀
⠀⠀⠀⠀⠀⠀⠀⠀⠀⠀⠀⠀⠀⠀⠀⠀⠀⠀⠀⠀⠀⠀⠀⠀
⠀⠀⠀⠀⠀⠀⠀⠀⠀⠀⠀⠀⠀⠀⠀⠀⠀⠀⠀⠀⠀⠀⠼⠁

⠼⠃⠲⠀⠠⠱⠽⠀⠙⠊⠙⠀⠮⠀⠃⠕⠁⠞⠎⠀⠌⠁⠽⠀
⠀⠀⠀⠀⠔⠦⠀⠀⠀⠀⠀⠀⠀⠀⠀⠀⠀⠀⠀⠀⠀⠀⠀⠀
⠀⠀⠁⠲⠀⠋⠕⠛⠀⠀⠀⠀⠀⠀⠀⠀⠀⠀⠀⠀⠀⠀⠀⠀
⠀⠀⠰⠃⠲⠀⠝⠕⠀⠺⠔⠙⠀⠀⠀⠀⠀⠀⠀⠀⠀⠀⠀⠀
⠀⠀⠀⠀⠀⠀⠀⠀⠀⠀⠀⠀⠀⠀⠀⠀⠀⠀⠀⠀⠀⠀⠀⠀
⠀⠀⠀⠀⠀⠀⠠⠝⠊⠛⠓⠞⠀⠠⠺⠁⠞⠡⠀⠀⠀⠀⠀⠀
⠠⠮⠀⠇⠁⠍⠏⠀⠊⠎⠀⠇⠊⠞⠂⠀⠮⠀⠌⠁⠊⠗⠀⠀
⠀⠀⠀⠀⠊⠎⠀⠌⠑⠑⠏⠂⠀⠀⠀⠀⠀⠀⠀⠀⠀⠀⠀⠀
⠠⠮⠀⠞⠪⠝⠀⠓⠁⠎⠀⠛⠕⠝⠑⠀⠞⠕⠀⠀⠀⠀⠀⠀
⠀⠀⠀⠀⠎⠇⠑⠑⠏⠲⠀⠀⠀⠀⠀⠀⠀⠀⠀⠀⠀⠀⠀⠀
⠀⠀⠀⠀⠀⠀⠀⠀⠀⠀⠀⠀⠀⠀⠀⠀⠀⠀⠀⠀⠀⠀⠼⠃

⠠⠮⠀⠃⠕⠁⠞⠎⠀⠜⠑⠀⠳⠞⠂⠀⠮⠀⠞⠊⠙⠑⠀⠀
⠀⠀⠀⠀⠊⠎⠀⠇⠪⠂⠀⠀⠀⠀⠀⠀⠀⠀⠀⠀⠀⠀⠀⠀
⠠⠯⠀⠗⠳⠝⠙⠀⠮⠀⠇⠊⠛⠓⠞⠀⠺⠀⠛⠲⠀⠀⠀⠀
⠀⠀⠀⠀⠀⠀⠀⠀⠀⠀⠀⠀⠀⠀⠀⠀⠀⠀⠀⠀⠀⠀⠀⠀
⠀⠀⠀⠀⠀⠀⠀⠀⠀⠀⠀⠀⠀⠀⠀⠀⠀⠀⠀⠀⠀⠀⠀⠀
⠀⠀⠀⠀⠀⠀⠀⠀⠀⠀⠀⠀⠀⠀⠀⠀⠀⠀⠀⠀⠀⠀⠀⠀
⠀⠀⠀⠀⠀⠀⠀⠀⠀⠀⠀⠀⠀⠀⠀⠀⠀⠀⠀⠀⠀⠀⠀⠀
⠀⠀⠀⠀⠀⠀⠀⠀⠀⠀⠀⠀⠀⠀⠀⠀⠀⠀⠀⠀⠀⠀⠀⠀
⠀⠀⠀⠀⠀⠀⠀⠀⠀⠀⠀⠀⠀⠀⠀⠀⠀⠀⠀⠀⠀⠀⠀⠀
⠀⠀⠀⠀⠀⠀⠀⠀⠀⠀⠀⠀⠀⠀⠀⠀⠀⠀⠀⠀⠀⠀⠀⠀
⠀⠀⠀⠀⠀⠀⠀⠀⠀⠀⠀⠀⠀⠀⠀⠀⠀⠀⠀⠀⠀⠀⠼⠉

