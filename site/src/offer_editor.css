small { overflow-wrap: anywhere }
