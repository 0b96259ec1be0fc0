{"seed":1,"issued":20,"tray":[{"serial":15,"value":1,"corners":["meadow","meadow","meadow","meadow"],"sides":["blank","blank","blank","blank"]},{"serial":16,"value":1,"corners":["meadow","meadow","meadow","meadow"],"sides":["blank","blank","blank","blank"]},{"serial":17,"value":1,"corners":["meadow","meadow","meadow","meadow"],"sides":["blank","blank","blank","blank"]},{"serial":18,"value":1,"corners":["meadow","meadow","meadow","meadow"],"sides":["blank","blank","blank","blank"]},{"serial":19,"value":1,"corners":["meadow","meadow","meadow","meadow"],"sides":["blank","blank","blank","blank"]}],"country":{"stamps":[{"spot":{"x":3,"y":3},"stamp":{"serial":14,"value":1,"corners":["meadow","meadow","meadow","meadow"],"sides":["blank","blank","blank","blank"]}}]},"album":[{"block":{"stamps":[{"spot":{"x":0,"y":0},"stamp":{"serial":0,"value":7,"corners":["meadow","meadow","meadow","meadow"],"sides":["blank","blank","blank","blank"]}}]},"to":{"collector":0},"due":7,"grants_postscript":true},{"block":{"stamps":[{"spot":{"x":0,"y":0},"stamp":{"serial":1,"value":7,"corners":["meadow","meadow","meadow","meadow"],"sides":["blank","blank","blank","blank"]}}]},"to":{"collector":1},"due":7,"grants_postscript":true},{"block":{"stamps":[{"spot":{"x":0,"y":0},"stamp":{"serial":2,"value":7,"corners":["meadow","meadow","meadow","meadow"],"sides":["blank","blank","blank","blank"]}}]},"to":{"collector":2},"due":7,"grants_postscript":true},{"block":{"stamps":[{"spot":{"x":0,"y":0},"stamp":{"serial":3,"value":7,"corners":["meadow","meadow","meadow","meadow"],"sides":["blank","blank","blank","blank"]}}]},"to":{"collector":3},"due":7,"grants_postscript":true},{"block":{"stamps":[{"spot":{"x":0,"y":0},"stamp":{"serial":4,"value":7,"corners":["meadow","meadow","meadow","meadow"],"sides":["blank","blank","blank","blank"]}}]},"to":{"collector":4},"due":7,"grants_postscript":true},{"block":{"stamps":[{"spot":{"x":0,"y":0},"stamp":{"serial":5,"value":7,"corners":["meadow","meadow","meadow","meadow"],"sides":["blank","blank","blank","blank"]}}]},"to":{"collector":5},"due":7,"grants_postscript":true},{"block":{"stamps":[{"spot":{"x":0,"y":0},"stamp":{"serial":6,"value":7,"corners":["meadow","meadow","meadow","meadow"],"sides":["blank","blank","blank","blank"]}}]},"to":{"collector":6},"due":7,"grants_postscript":true},{"block":{"stamps":[{"spot":{"x":0,"y":0},"stamp":{"serial":7,"value":7,"corners":["meadow","meadow","meadow","meadow"],"sides":["blank","blank","blank","blank"]}}]},"to":{"collector":7},"due":7,"grants_postscript":true},{"block":{"stamps":[{"spot":{"x":0,"y":0},"stamp":{"serial":8,"value":8,"corners":["meadow","meadow","meadow","meadow"],"sides":["blank","blank","blank","blank"]}}]},"to":{"collector":8},"due":7,"grants_postscript":false},{"block":{"stamps":[{"spot":{"x":0,"y":0},"stamp":{"serial":9,"value":1,"corners":["meadow","meadow","meadow","meadow"],"sides":["blank","blank","blank","blank"]}}]},"to":"home","due":1,"grants_postscript":false},{"block":{"stamps":[{"spot":{"x":0,"y":0},"stamp":{"serial":10,"value":3,"corners":["meadow","meadow","meadow","meadow"],"sides":["blank","blank","blank","blank"]}},{"spot":{"x":1,"y":0},"stamp":{"serial":11,"value":4,"corners":["meadow","meadow","meadow","meadow"],"sides":["blank","blank","blank","blank"]}}]},"to":"home","due":1,"grants_postscript":false},{"block":{"stamps":[{"spot":{"x":0,"y":0},"stamp":{"serial":12,"value":5,"corners":["meadow","meadow","meadow","meadow"],"sides":["blank","blank","blank","blank"]}},{"spot":{"x":1,"y":0},"stamp":{"serial":13,"value":7,"corners":["meadow","meadow","meadow","meadow"],"sides":["blank","blank","blank","blank"]}}]},"to":"home","due":1,"grants_postscript":false}]}
