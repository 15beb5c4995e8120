small { display: block }
