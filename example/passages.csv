id,language,themes,source,text,seconds
one-table,English,unity,Sample text 1 (not scripture),"Set the table for more than you expect. Whoever comes late from the road should find a place already waiting, and nobody asking where they have been.",
one-table,Español,,Texto de muestra 1 (no es escritura sagrada),"Pon la mesa para más personas de las que esperas. Quien llegue tarde del camino debe hallar un sitio ya dispuesto, sin que nadie le pregunte dónde estuvo.",
one-table,فارسی,,متن نمونه 1,سفره را برای بیش از آنان که چشم به راهشان هستی بگستر، تا هر که دیر از راه رسید جای خود را آماده بیابد.,
bridge,English,unity,Sample text 2 (not scripture),"A bridge is built from both banks.
Each side sees only its own stones,
until the morning when they meet.",
bridge,Español,,Texto de muestra 2 (no es escritura sagrada),"Un puente se construye desde ambas orillas.
Cada lado ve solo sus propias piedras,
hasta la mañana en que se encuentran.",
choir,English,unity; joy,Sample text 3 (not scripture),"No one in the choir can sing the chord alone. Each holds one note and listens for the others, and the room fills with something that none of them brought.",
choir,Español,,Texto de muestra 3 (no es escritura sagrada),"Nadie en el coro puede cantar el acorde a solas. Cada cual sostiene una nota y escucha a los demás, y la sala se llena de algo que ninguno trajo.",
orchard,English,unity; service,Sample text 4 (not scripture),"The people who planted this orchard knew that they would not eat from it. They carried water up the hill through seven dry summers, and argued about the pruning, and came back the next day all the same.

We who sit in its shade did not learn their names. Let us thank them in the only way that is left, and go up the hill with our own buckets.",
orchard,Español,,Texto de muestra 4 (no es escritura sagrada),"Quienes plantaron este huerto sabían que no comerían de él. Subieron agua por la colina durante siete veranos secos, discutieron sobre la poda y aun así volvieron al día siguiente.

Los que nos sentamos a su sombra no aprendimos sus nombres. Démosles las gracias de la única manera que queda, y subamos la colina con nuestros propios cubos.",
well,English,service,Sample text 5 (not scripture),The well does not ask whose bucket it fills.,
well,Español,,Texto de muestra 5 (no es escritura sagrada),El pozo no pregunta de quién es el cubo que llena.,
well,فارسی,,متن نمونه 5,چاه نمی‌پرسد که دلو از آنِ کیست.,
broom,English,service,Sample text 6 (not scripture),"When the guests have gone, someone stays to sweep. May we notice that person, and may we often be that person.",
broom,Español,,Texto de muestra 6 (no es escritura sagrada),"Cuando los invitados se han ido, alguien se queda a barrer. Que sepamos ver a esa persona, y que a menudo seamos esa persona.",
bread,English,service; joy,Sample text 7 (not scripture),"Bake two loaves, since the oven is already warm. You will think of a neighbor before the second one has cooled.",
bread,Español,,Texto de muestra 7 (no es escritura sagrada),"Hornea dos panes, ya que el horno está caliente. Pensarás en un vecino antes de que se enfríe el segundo.",
first-rain,English,joy,Sample text 8 (not scripture),"The first rain has come,
and the children have run out to meet it.
Leave the door open.",
first-rain,Español,,Texto de muestra 8 (no es escritura sagrada),"Ha llegado la primera lluvia,
y los niños han corrido a recibirla.
Deja la puerta abierta.",
first-rain,فارسی,,متن نمونه 8,"نخستین باران آمده است،
و کودکان به پیشوازش دویده‌اند.
در را باز بگذار.",
almond,English,joy,Sample text 9 (not scripture),The almond tree flowers before it has a single leaf. It does not wait until everything is ready to be glad.,
almond,Español,,Texto de muestra 9 (no es escritura sagrada),El almendro florece antes de tener una sola hoja. No espera a que todo esté listo para alegrarse.,
lamp,English,light,Sample text 10 (not scripture),"One lamp lights another, and is no dimmer for it. By nightfall the whole street can find its way home.",
lamp,Español,,Texto de muestra 10 (no es escritura sagrada),"Una lámpara enciende otra, y no por ello brilla menos. Al anochecer, toda la calle encuentra el camino a casa.",
lamp,فارسی,,متن نمونه 10,چراغی چراغ دیگر را می‌افروزد و از نورش کاسته نمی‌شود.,30
window,English,light,Sample text 11 (not scripture),"Clean the window, and do not trouble yourself about the sun. It has been there all along.",
window,Español,,Texto de muestra 11 (no es escritura sagrada),Limpia la ventana y no te preocupes por el sol. Siempre ha estado ahí.,
dawn,English,light; joy,Sample text 12 (not scripture),"The birds begin while it is still dark. They have no proof of the morning, except every morning so far.",
dawn,Español,,Texto de muestra 12 (no es escritura sagrada),Los pájaros empiezan cuando aún está oscuro. No tienen más prueba de la mañana que todas las mañanas anteriores.,
stillness,English,,Sample text 13 (not scripture),"Let the water stand a while,
and it will clear by itself.
Let us be still together.",
stillness,Español,,Texto de muestra 13 (no es escritura sagrada),"Deja reposar el agua un rato,
y se aclarará por sí sola.
Guardemos silencio juntos.",
threshold,English,,Sample text 14 (not scripture),"We have come from many errands. Let us leave them at the door with our shoes, where they will keep until we need them.",
threshold,Español,,Texto de muestra 14 (no es escritura sagrada),"Venimos de muchos quehaceres. Dejémoslos en la puerta con los zapatos, donde esperarán hasta que nos hagan falta.",
seed,English,,Sample text 15 (not scripture),A seed makes no sound as it opens. Be patient with whatever is growing in you.,
seed,Español,,Texto de muestra 15 (no es escritura sagrada),La semilla no hace ruido al abrirse. Ten paciencia con lo que crece en ti.,
seed,فارسی,,متن نمونه 15,دانه بی‌صدا می‌شکفد. با آنچه در تو می‌روید شکیبا باش.,
thanks,English,,Sample text 16 (not scripture),"For the day that is ending, for the hands that fed us and for the friends in this room, we give thanks.",
thanks,Español,,Texto de muestra 16 (no es escritura sagrada),"Por el día que termina, por las manos que nos alimentaron y por los amigos en esta sala, damos gracias.",
empty-chair,English,remembrance,Sample text 17 (not scripture),We still count one chair too many. Let it stay at the table a little longer.,
empty-chair,Español,,Texto de muestra 17 (no es escritura sagrada),Todavía contamos una silla de más. Que se quede en la mesa un poco más.,
