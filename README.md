# epaper
A Stet package that simulates the electronic paper of a pocket console, to show how a game would look on it and what energy it would take.
