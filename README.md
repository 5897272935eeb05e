# Event Bus for Mods

A game event broker. Mods connect over TCP, and send and receive one JSON object per line.
