
2925174216 21752 41 2 2197
