{"seed":1,"issued":12,"tray":[{"serial":7,"value":1,"corners":["meadow","meadow","meadow","meadow"],"sides":["blank","blank","blank","blank"]},{"serial":8,"value":1,"corners":["meadow","meadow","meadow","meadow"],"sides":["blank","blank","blank","blank"]},{"serial":9,"value":1,"corners":["meadow","meadow","meadow","meadow"],"sides":["blank","blank","blank","blank"]},{"serial":10,"value":1,"corners":["meadow","meadow","meadow","meadow"],"sides":["blank","blank","blank","blank"]},{"serial":11,"value":1,"corners":["meadow","meadow","meadow","meadow"],"sides":["blank","blank","blank","blank"]}],"country":{"stamps":[]},"album":[{"block":{"stamps":[{"spot":{"x":1,"y":1},"stamp":{"serial":6,"value":3,"corners":["meadow","meadow","meadow","meadow"],"sides":["blank","railway","blank","railway"],"landmark":"station"}},{"spot":{"x":1,"y":0},"stamp":{"serial":1,"value":3,"corners":["meadow","meadow","meadow","meadow"],"sides":["blank","railway","blank","railway"]}},{"spot":{"x":0,"y":0},"stamp":{"serial":0,"value":3,"corners":["meadow","meadow","meadow","meadow"],"sides":["blank","railway","blank","railway"]}},{"spot":{"x":2,"y":0},"stamp":{"serial":2,"value":3,"corners":["meadow","meadow","meadow","meadow"],"sides":["blank","railway","blank","railway"]}},{"spot":{"x":3,"y":0},"stamp":{"serial":3,"value":3,"corners":["meadow","meadow","meadow","meadow"],"sides":["blank","railway","blank","railway"]}},{"spot":{"x":4,"y":0},"stamp":{"serial":4,"value":3,"corners":["meadow","meadow","meadow","meadow"],"sides":["blank","railway","blank","railway"]}},{"spot":{"x":0,"y":1},"stamp":{"serial":5,"value":4,"corners":["meadow","meadow","meadow","meadow"],"sides":["blank","railway","blank","railway"],"landmark":"station"}}]},"to":{"collector":11},"due":22,"grants_postscript":false}]}
