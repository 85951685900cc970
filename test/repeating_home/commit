‚‡«üú£¬C¤