li p { margin: 0.1rem 0; overflow-wrap: anywhere }
li small { overflow-wrap: anywhere }
