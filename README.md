# tunstall
A Tunstall coder that packs a weather balloon's ice-particle classes into twelve-bit words.
