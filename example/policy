# Directories that the base system owns.
system /etc /usr /usr/bin /usr/include /usr/lib /usr/lib/pkgconfig /usr/share /usr/share/doc
system /usr/share/man /usr/share/man/** /usr/share/locale /usr/share/locale/**

runtime       /**
development   /usr/include/** /usr/lib/*.so /usr/lib/*.a /usr/lib/pkgconfig/**
documentation /usr/share/doc/** /usr/share/man/**
runtime       /usr/share/doc/{name}/COPYING
language      /usr/share/locale/{lang}/** /usr/share/man/{lang}/**
discard       /usr/lib/**/*.la

fold documentation 4096
fold language 2048
require-runtime language yes

external - /run/** /dev/null
