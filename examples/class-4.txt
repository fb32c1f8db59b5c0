because
Monday
don't
ice cream
café
garçon
mañana
¿Qué?
1066
sœur
