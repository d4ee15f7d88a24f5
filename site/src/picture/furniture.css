.shade { fill: #4a2c10; opacity: 0.2; }
