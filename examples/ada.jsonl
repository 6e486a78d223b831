{"at":"2027-01-04T10:00:00Z","event":"start","state":{"room":"Jetty","items":[],"flags":[]}}
{"at":"2027-01-04T10:00:12Z","event":"move","command":"take oar","state":{"room":"Jetty","items":["oar"],"flags":[]}}
{"at":"2027-01-04T10:00:20Z","event":"move","command":"north","state":{"room":"Porch","items":["oar"],"flags":[]}}
{"at":"2027-01-04T10:00:25Z","event":"save","slot":"porch"}
{"at":"2027-01-04T10:00:39Z","event":"move","command":"open door","state":{"room":"Porch","items":["oar"],"flags":[]}}
{"at":"2027-01-04T10:01:00Z","event":"move","command":"knock","state":{"room":"Porch","items":["oar"],"flags":[]}}
{"at":"2027-01-04T10:01:30Z","event":"move","command":"climb wall","state":{"room":"Rocks","items":["oar"],"flags":["drowned"]},"ending":"lost"}
{"at":"2027-01-04T10:01:36Z","event":"undo"}
{"at":"2027-01-04T10:02:01Z","event":"move","command":"open door","state":{"room":"Porch","items":["oar"],"flags":[]}}
{"at":"2027-01-04T10:02:19Z","event":"move","command":"south","state":{"room":"Jetty","items":["oar"],"flags":[]}}
{"at":"2027-01-04T10:02:34Z","event":"move","command":"north","state":{"room":"Porch","items":["oar"],"flags":[]}}
{"at":"2027-01-04T10:02:54Z","event":"restore","slot":"porch"}
{"at":"2027-01-04T10:03:42Z","event":"move","command":"pry door with oar","state":{"room":"Porch","items":["oar"],"flags":["door_open"]}}
{"at":"2027-01-04T10:03:48Z","event":"move","command":"in","state":{"room":"Stairs","items":["oar"],"flags":["door_open"]}}
{"at":"2027-01-04T10:03:57Z","event":"move","command":"up","state":{"room":"Lantern","items":["oar"],"flags":["door_open"]}}
{"at":"2027-01-04T10:04:14Z","event":"move","command":"light beacon","state":{"room":"Lantern","items":["oar"],"flags":["door_open","beacon_lit"]},"ending":"won"}
