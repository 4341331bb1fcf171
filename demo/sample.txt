┌──┬──┐ ┏━━┳━━┓ ╔══╦══╗ ╒══╤══╕ ╓──╥──╖ ╭──┬──╮ ┏━━┯━━┓ ┌──┰──┐
│  │  │ ┃  ┃  ┃ ║  ║  ║ │  │  │ ║  ║  ║ │╭╮│╭╮│ ┃  │  ┃ │  ┃  │
├──┼──┤ ┣━━╋━━┫ ╠══╬══╣ ╞══╪══╡ ╟──╫──╢ ├╯╰┼╯╰┤ ┡━━╅──┨ ┝━━╋╾─┤
└──┴──┘ ┗━━┻━━┛ ╚══╩══╝ ╘══╧══╛ ╙──╨──╜ ╰──┴──╯ └──┺━━┛ └──┸──┘
┌╌╌╌╌╌┐ ┏┅┅┅┅┅┓ ╭┈┈┈┈┈╮   ╱╲╱╲    ╲╲╱╲╱╱ ░░░░▒▒▒▒▓▓▓▓████
╎ ╶╴╺╸╎ ┇ ╷ ╻ ┇ ┊ ▗▄▖ ┊  ╱ ╱╲ ╲   ╱╲╲╱╱╲ ░░░░▒▒▒▒▓▓▓▓████
╎ ╶╼╾╴╎ ┇ ╽ ╿ ┇ ┊ ▝▀▘ ┊  ╲ ╲╱ ╱   ╲╱╳╳╲╱ ▁▂▃▄▅▆▇█ █▉▊▋▌▍▎▏
└╌╌╌╌╌┘ ┗┅┻┅┷┅┛ ╰┈┈┈┈┈╯   ╲╱╲╱    ╱╱╳╳╲╲ ▛▀▀▜ ▚▚▚▚ ▙▄▄▟ ▔▔▕

████   ████  ◢◣   🬵🬻██🬺🬱  𜺠𜷡𜷥██𜷤𜷞𜺣 ⠀⢀⣴⣦⡀⠀⠀⠀⠀⠀⠀⠀⣠⣶⣄⠀
            ◢██◣ 🬻█🬀  🬁█🬺 𜷥█𜺨  𜺫█𜷤 ⢠⣿⣿⣿⣷⡀⠀⠀⠀⠀⠀⣰⣿⣿⣿⣧
████   ████ ◥██◤ 🬬█🬏  🬞█🬝 𜶫█𜺣  𜺠█𜵰 ⣿⣿⣿⣿⣿⣷⡀⠀⠀⠀⣰⣿⣿⣿⣿⣿
████   ████  ◥◤   🬊🬬██🬝🬆  𜺫𜴦𜶫██𜵰𜴗𜺨 ⣿⣿⣿⣿⣿⣿⣿⣄⣀⣼⣿⣿⣿⣿⣿⣿
