<style>
  @page { margin: 18mm; }
  @page wide { size: landscape; margin: 14mm; }

  body { font: 12pt/1.5 Georgia, "Noto Serif", serif; color: #000; background: #fff; }
  @media screen {
    body { max-width: 42rem; margin: 2rem auto; padding: 0 1rem; }
    body.cards { max-width: 54rem; }
    body.translations { max-width: 80rem; }
    .cards section { border: 2px solid; padding: 1em; margin-bottom: 1.5em; }
  }

  h1 { font-weight: normal; margin-bottom: 0.2em; }
  h2, h3 { font: bold 0.85em/1.4 system-ui, sans-serif; break-after: avoid; }
  body > header { text-align: center; margin-bottom: 2em; }
  header p { margin: 0.1em 0; }
  section { margin-bottom: 1.8em; break-inside: avoid; }

  /* A passage keeps its own spaces and line breaks, and runs on to another page if it has to. */
  blockquote, cite { white-space: pre-wrap; overflow-wrap: anywhere; unicode-bidi: plaintext; }
  blockquote { margin: 0; orphans: 2; widows: 2; }
  cite { display: block; margin-top: 0.5em; font-size: 0.85em; break-before: avoid; }

  body.cards { font: 24pt/1.5 Verdana, "Noto Sans", sans-serif; }
  .cards section + section { break-before: page; }
  .cards section > header { border-bottom: 2px solid; margin-bottom: 0.8em; font-size: 18pt; }
  .cards h2 { font-size: 24pt; margin: 0; }
  .cards cite { font-size: 18pt; font-style: normal; }

  body.translations { page: wide; }
  .translations h2 { border-bottom: 1px solid; }
  .translations h3 { margin: 0 0 0.4em; }
  .columns { display: grid; grid-template-columns: repeat(auto-fit, minmax(14em, 1fr)); gap: 1em 2em; }
  .missing { font-style: italic; }
</style>
