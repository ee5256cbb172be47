.move { width: 100%; min-height: 44px; font-size: 1.05rem; font-weight: 700; white-space: normal; }
