{"at":"2027-01-05T10:00:00Z","event":"start","state":{"room":"Jetty","items":[],"flags":[]}}
{"at":"2027-01-05T10:00:09Z","event":"move","command":"north","state":{"room":"Porch","items":[],"flags":[]}}
{"at":"2027-01-05T10:00:20Z","event":"move","command":"open door","state":{"room":"Porch","items":[],"flags":[]}}
{"at":"2027-01-05T10:00:46Z","event":"move","command":"kick door","state":{"room":"Porch","items":[],"flags":[]}}
{"at":"2027-01-05T10:01:19Z","event":"move","command":"climb wall","state":{"room":"Rocks","items":[],"flags":["drowned"]},"ending":"lost"}
{"at":"2027-01-05T10:01:31Z","event":"restart"}
{"at":"2027-01-05T10:01:51Z","event":"move","command":"take oar","state":{"room":"Jetty","items":["oar"],"flags":[]}}
{"at":"2027-01-05T10:01:56Z","event":"move","command":"north","state":{"room":"Porch","items":["oar"],"flags":[]}}
{"at":"2027-01-05T10:01:59Z","event":"save","slot":"a"}
{"at":"2027-01-05T10:02:18Z","event":"move","command":"pry door with oar","state":{"room":"Porch","items":["oar"],"flags":["door_open"]}}
{"at":"2027-01-05T10:02:22Z","event":"move","command":"in","state":{"room":"Stairs","items":["oar"],"flags":["door_open"]}}
{"at":"2027-01-05T10:02:25Z","event":"save","slot":"a"}
{"at":"2027-01-05T10:02:32Z","event":"move","command":"up","state":{"room":"Lantern","items":["oar"],"flags":["door_open"]}}
{"at":"2027-01-05T10:02:54Z","event":"move","command":"turn on lamp","state":{"room":"Lantern","items":["oar"],"flags":["door_open"]}}
{"at":"2027-01-05T10:03:29Z","event":"move","command":"use lamp","state":{"room":"Lantern","items":["oar"],"flags":["door_open"]}}
{"at":"2027-01-05T10:04:10Z","event":"move","command":"switch on light","state":{"room":"Lantern","items":["oar"],"flags":["door_open"]}}
{"at":"2027-01-05T10:04:38Z","event":"move","command":"turn on lamp","state":{"room":"Lantern","items":["oar"],"flags":["door_open"]}}
