{"name":"Door","rooms":["Porch"],"goal":{"flag":"door_open"}}
{"name":"Beacon","rooms":["Stairs","Lantern"],"goal":{"flag":"beacon_lit"}}
