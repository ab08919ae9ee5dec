describe runtime A friendly greeter

# Since 2.0, only programmers need this script.
development /usr/bin/greet-config

external dejavu-fonts /usr/share/fonts/dejavu/**
