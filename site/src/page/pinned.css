div { position: absolute; }
