expect css(Color { red: 1, green: 171, blue: 255 }) == "#01abff"
