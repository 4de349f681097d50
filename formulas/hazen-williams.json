{"headloss": "H-W", "flow_exponent": 1.852, "diameter_exponent": 4.871, "roughness_exponent": -1.852}
