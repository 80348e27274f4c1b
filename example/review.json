{
  "hazards": [
    { "name": "Signal passed at danger", "safeguards": ["Train stop", "Cab warning", "Driver's vigilance"] },
    { "name": "Crossing collision", "safeguards": ["Road lights", "Barriers", "Obstacle radar"] },
    { "name": "Track worker struck", "safeguards": ["Lookout", "Line blockage", "Warning siren"] },
    { "name": "Buffer overrun", "safeguards": ["Train stop", "Driver's vigilance", "Sand drag"] }
  ],
  "safeguards": [
    { "name": "Train stop", "relies_on": ["Relay room"] },
    { "name": "Cab warning", "relies_on": ["Train battery", "Driver"] },
    { "name": "Driver's vigilance", "relies_on": ["Driver"] },
    { "name": "Road lights", "relies_on": ["Track circuit"] },
    { "name": "Barriers", "relies_on": ["Mains feeder"] },
    { "name": "Obstacle radar", "relies_on": ["Relay room"] },
    { "name": "Lookout", "relies_on": ["Site controller"] },
    { "name": "Line blockage", "relies_on": ["Signaller"] },
    { "name": "Warning siren" },
    { "name": "Sand drag", "relies_on_nothing": true }
  ],
  "supports": [
    { "name": "Mains feeder", "relies_on_nothing": true },
    { "name": "Relay room", "relies_on": ["Mains feeder"] },
    { "name": "Track circuit", "relies_on": ["Relay room"] },
    { "name": "Train battery", "relies_on_nothing": true },
    { "name": "Driver", "relies_on_nothing": true },
    { "name": "Signaller", "relies_on_nothing": true },
    { "name": "Site controller", "relies_on_nothing": true }
  ]
}
