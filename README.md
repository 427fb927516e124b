# Neighbors Talk You There

A call relay that passes a mail carrier from one resident guide to the next. It speaks lines of text over TCP.

    stet build
    tmp/main --listen 127.0.0.1:7000
