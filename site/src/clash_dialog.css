.clash + .clash { margin-top: 6px }
