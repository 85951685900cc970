‚‡«üú¬æ/?!'K