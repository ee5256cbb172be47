.card-tip { display: contents; }
