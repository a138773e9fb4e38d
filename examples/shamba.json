{"corners":[{"x":0,"y":0},{"x":20,"y":0},{"x":18,"y":15},{"x":0,"y":15}],"heights":[{"at":{"x":0,"y":0},"height":10.00},{"at":{"x":20,"y":0},"height":9.60},{"at":{"x":18,"y":15},"height":7.40},{"at":{"x":0,"y":15},"height":8.00}],"tank":{"x":1,"y":0},"settings":{"stand":1.50,"water_depth":0.50,"tank_litres":1000,"share":85,"daily_litres":0.50},"runs":[{"tube":"25mm pipe","from":{"x":1,"y":0},"toward":"south","metres":14},{"tube":"25mm pipe","from":{"x":1,"y":1},"toward":"east","metres":2},{"tube":"16mm drip/30","from":{"x":3,"y":1},"toward":"east","metres":15},{"tube":"25mm pipe","from":{"x":3,"y":1},"toward":"south","metres":3},{"tube":"16mm drip/30","from":{"x":3,"y":2},"toward":"east","metres":15},{"tube":"16mm drip/30","from":{"x":3,"y":3},"toward":"east","metres":15},{"tube":"16mm drip/30","from":{"x":3,"y":4},"toward":"east","metres":15},{"tube":"25mm pipe","from":{"x":1,"y":6},"toward":"east","metres":2},{"tube":"16mm drip/30","from":{"x":3,"y":6},"toward":"east","metres":15},{"tube":"25mm pipe","from":{"x":3,"y":6},"toward":"south","metres":3},{"tube":"16mm drip/30","from":{"x":3,"y":7},"toward":"east","metres":15},{"tube":"16mm drip/30","from":{"x":3,"y":8},"toward":"east","metres":15},{"tube":"16mm drip/30","from":{"x":3,"y":9},"toward":"east","metres":15},{"tube":"25mm pipe","from":{"x":1,"y":11},"toward":"east","metres":2},{"tube":"16mm drip/30","from":{"x":3,"y":11},"toward":"east","metres":15},{"tube":"25mm pipe","from":{"x":3,"y":11},"toward":"south","metres":3},{"tube":"16mm drip/30","from":{"x":3,"y":12},"toward":"east","metres":15},{"tube":"16mm drip/30","from":{"x":3,"y":13},"toward":"east","metres":15},{"tube":"16mm drip/30","from":{"x":3,"y":14},"toward":"east","metres":15}],"valves":[{"x":2,"y":1},{"x":2,"y":6},{"x":2,"y":11}]}
