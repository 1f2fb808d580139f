# A street lists its points as EAST,NORTH. Streets meet wherever they list the same point.
units meters

street Alder: 0,0 120,0 240,0 360,0 480,0 600,0
street Birch: 0,100 120,100 240,100 360,100 480,100
street Cedar: 0,200 120,200 240,200 360,200 480,200
street Dogwood: 0,300 120,300 240,300

street First: 0,0 0,100 0,200 0,300
street Second: 120,0 120,100 120,200 120,300
street Third: 240,0 240,100 240,200 240,300
street Fourth: 360,0 360,100 360,200
street Fifth: 480,0 480,100 480,200

street River Road: 240,300 320,310 400,285 455,245 480,200

# An area is a box between two points, or an outline of three or more.
area West: 0,0 240,300
area East: 240,0 600,320
