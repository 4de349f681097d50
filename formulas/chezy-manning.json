{"headloss": "C-M", "coefficient": 10.29, "flow_exponent": 2, "diameter_exponent": 5.333, "roughness_exponent": 2}
