.undo { height: auto; min-height: 44px; white-space: normal; overflow-wrap: anywhere; text-decoration: underline dotted; text-underline-offset: 4px; }
