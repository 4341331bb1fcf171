┌──┬──┐ ┏━━┳━━┓ ╔══╦══╗ ╒══╤══╕ ╓──╥──╖ ╭──┬──╮ ┏━━┯━━┓ ┌──┰──┐
│  │  │ ┃  ┃  ┃ ║  ║  ║ │  │  │ ║  ║  ║ │╭╮│╭╮│ ┃  │  ┃ │  ┃  │
├──┼──┤ ┣━━╋━━┫ ╠══╬══╣ ╞══╪══╡ ╟──╫──╢ ├╯╰┼╯╰┤ ┡━━╅──┨ ┝━━╋╾─┤
└──┴──┘ ┗━━┻━━┛ ╚══╩══╝ ╘══╧══╛ ╙──╨──╜ ╰──┴──╯ └──┺━━┛ └──┸──┘
┌╌╌╌╌╌┐ ┏┅┅┅┅┅┓ ╭┈┈┈┈┈╮   ╱╲╱╲    ╲╲╱╲╱╱ ░░░░▒▒▒▒▓▓▓▓████
╎ ╶╴╺╸╎ ┇ ╷ ╻ ┇ ┊ ▗▄▖ ┊  ╱ ╱╲ ╲   ╱╲╲╱╱╲ ░░░░▒▒▒▒▓▓▓▓████
╎ ╶╼╾╴╎ ┇ ╽ ╿ ┇ ┊ ▝▀▘ ┊  ╲ ╲╱ ╱   ╲╱╳╳╲╱ ▁▂▃▄▅▆▇█ █▉▊▋▌▍▎▏
└╌╌╌╌╌┘ ┗┅┻┅┷┅┛ ╰┈┈┈┈┈╯   ╲╱╲╱    ╱╱╳╳╲╲ ▛▀▀▜ ▚▚▚▚ ▙▄▄▟ ▔▔▕
