small { display: block; }
