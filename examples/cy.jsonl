{"at":"2027-01-06T10:00:00Z","event":"start","state":{"room":"Jetty","items":[],"flags":[]}}
{"at":"2027-01-06T10:00:08Z","event":"move","command":"look","state":{"room":"Jetty","items":[],"flags":[]}}
{"at":"2027-01-06T10:00:21Z","event":"move","command":"x boat","state":{"room":"Jetty","items":[],"flags":[]}}
{"at":"2027-01-06T10:00:47Z","event":"move","command":"* lovely opening","state":{"room":"Jetty","items":[],"flags":[]}}
{"at":"2027-01-06T10:00:55Z","event":"move","command":"take oar","state":{"room":"Jetty","items":["oar"],"flags":[]}}
{"at":"2027-01-06T10:01:02Z","event":"move","command":"north","state":{"room":"Porch","items":["oar"],"flags":[]}}
{"at":"2027-01-06T10:01:10Z","event":"move","command":"i","state":{"room":"Porch","items":["oar"],"flags":[]}}
{"at":"2027-01-06T10:01:24Z","event":"move","command":"pry door with oar","state":{"room":"Porch","items":["oar"],"flags":["door_open"]}}
