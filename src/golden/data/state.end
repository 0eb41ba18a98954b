
738910053 26807 23 2 3969
