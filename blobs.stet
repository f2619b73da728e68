// Links unlabeled detections from successive frames into lasting tracks.

pub module
