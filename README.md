# blobs

Links unlabeled detections from successive frames into lasting tracks. SPEC.md describes it.
