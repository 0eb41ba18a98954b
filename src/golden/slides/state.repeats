îÇ}éàÚ×-Ðÿ.†‘Ìè¶N*‘i$P¼‚Î›ù­GÃ