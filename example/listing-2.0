f	755	31000	/usr/bin/greet
f	755	900	/usr/bin/greet-config
f	644	4200	/usr/include/greet.h
f	644	950	/usr/lib/libgreet.la
l	777	13	/usr/lib/libgreet.so	libgreet.so.1
f	644	88000	/usr/lib/libgreet.so.1
f	644	1100	/usr/share/doc/greet/COPYING
f	644	52000	/usr/share/doc/greet/manual.html
l	777	30	/usr/share/greet/font.ttf	../fonts/dejavu/DejaVuSans.ttf
f	644	7400	/usr/share/locale/de/LC_MESSAGES/greet.mo
f	644	6900	/usr/share/locale/pt_BR/LC_MESSAGES/greet.mo
f	644	2300	/usr/share/man/man1/greet.1
