{"type": "FeatureCollection", "features": [
{"type": "Feature", "properties": {"id": "main-1", "diameter_mm": 90, "roughness": 140}, "geometry": {"type": "LineString", "coordinates": [[34.82, 3.72], [34.8210803, 3.72]]}},
{"type": "Feature", "properties": {"id": "main-2", "diameter_mm": 75, "roughness": 140}, "geometry": {"type": "LineString", "coordinates": [[34.8210839, 3.7200018], [34.8218004, 3.72], [34.8228807, 3.72]]}},
{"type": "Feature", "properties": {"id": "relief", "diameter_mm": 50, "roughness": 140}, "geometry": {"type": "LineString", "coordinates": [[34.8218004, 3.7200027], [34.8218454, 3.7201085], [34.8224756, 3.7201085], [34.8225206, 3.7199964]]}},
{"type": "Feature", "properties": {"id": "block-a", "diameter_mm": 50, "roughness": 140}, "geometry": {"type": "LineString", "coordinates": [[34.8207202, 3.7200045], [34.8207202, 3.7214469]]}},
{"type": "Feature", "properties": {"id": "school", "diameter_mm": 32, "roughness": 140}, "geometry": {"type": "LineString", "coordinates": [[34.8207229, 3.7205426], [34.8207742, 3.7205426]]}},
{"type": "Feature", "properties": {"id": "clinic", "diameter_mm": 40, "roughness": 140}, "geometry": {"type": "LineString", "coordinates": [[34.820722, 3.7209948], [34.8214403, 3.7209948], [34.8214403, 3.719367]]}},
{"type": "Feature", "properties": {"id": "new-block", "diameter_mm": 40, "roughness": 140}, "geometry": {"type": "LineString", "coordinates": [[34.8229167, 3.72], [34.8236008, 3.72]]}},
{"type": "Feature", "properties": {"id": "hill-tank", "kind": "tank", "elevation_m": 612, "diameter_m": 6.4, "height_m": 3}, "geometry": {"type": "Point", "coordinates": [34.82, 3.72]}},
{"type": "Feature", "properties": {"id": "block-a-valve", "kind": "valve", "elevation_m": 598}, "geometry": {"type": "Point", "coordinates": [34.8207202, 3.7200271]}},
{"type": "Feature", "properties": {"id": "booster", "kind": "pump", "elevation_m": 596, "flow_lps": 1.5, "head_m": 12}, "geometry": {"type": "Point", "coordinates": [34.8209002, 3.7209948]}},
{"type": "Feature", "properties": {"id": "school", "kind": "tap", "liters_per_day": 3000, "elevation_m": 597}, "geometry": {"type": "Point", "coordinates": [34.8207742, 3.7205426]}},
{"type": "Feature", "properties": {"id": "a-1", "kind": "tap", "liters_per_day": 5000, "elevation_m": 596}, "geometry": {"type": "Point", "coordinates": [34.8207202, 3.7207687]}},
{"type": "Feature", "properties": {"id": "a-2", "kind": "tap", "liters_per_day": 5250, "elevation_m": 594}, "geometry": {"type": "Point", "coordinates": [34.8207202, 3.7214469]}},
{"type": "Feature", "properties": {"id": "clinic", "kind": "tap", "liters_per_day": 2405, "elevation_m": 604}, "geometry": {"type": "Point", "coordinates": [34.8214403, 3.719367]}},
{"type": "Feature", "properties": {"id": "market", "kind": "tap", "liters_per_day": 7500, "elevation_m": 590}, "geometry": {"type": "Point", "coordinates": [34.8228807, 3.72]}},
{"type": "Feature", "properties": {"id": "new-1", "kind": "tap", "liters_per_day": 4000, "elevation_m": 589}, "geometry": {"type": "Point", "coordinates": [34.8236008, 3.72]}}
]}
