.not-carried-over { overflow-wrap: anywhere }
