button { min-width: 44px; min-height: 44px; }
