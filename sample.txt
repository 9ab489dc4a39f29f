van der Berg P, Smith JA. Waking in mice. Brain Res. 1998;12(3):451-9.
Berg, P. van der, & Smith, J. A. (1998). The sleep of rats. Gut, 4, 1101-09.
Abel, Nina. Rest: A History. London: Penguin.
Lee BA. Dreams. Part II. Mind. 2001;7:21-8.
