# Walk the Bass

A capture card game for music students, served over TCP. So far, players can gather in rooms.

    stet build
    tmp/main --listen 127.0.0.1:9000
