{"headloss": "H-W", "coefficient": 10.667, "flow_exponent": 1.852, "diameter_exponent": 4.871, "roughness_exponent": -1.852}
