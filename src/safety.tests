expect terminal_in("4882 (main) R 4841 4882 4882 34819 4882 4194304 33") == (136, 3)
expect terminal_in("4882 (a) 1 2 3 4 5 (b) R 4841 4882 4882 1025 4882 4194304 33") == (4, 1)
expect terminal_in("4882 (main) R 4841 4882 4882 1083436 4882 4194304 33") == (136, 300)
expect terminal_in("") is none
