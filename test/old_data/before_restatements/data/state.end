
3880806272 7919 12 2 5229
