# Port Delay Time Sheet

A TCP dialogue that turns a ship's port diary into counted loading time.

    stet build
    tmp/main --listen 127.0.0.1:7400 --data data
