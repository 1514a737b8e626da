Treatment,Stone size,Successes,Attempts
Open surgery,Small,81,87
Open surgery,Large,192,263
Keyhole surgery,Small,234,270
Keyhole surgery,Large,55,80
