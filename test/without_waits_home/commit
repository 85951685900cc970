‚‡«üúr§r÷Kx*u