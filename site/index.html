<!doctype html>
<html lang="en">
<head>
  <meta charset="utf-8">
  <meta name="viewport" content="width=device-width, initial-scale=1">
  <title>The Floppy Funhouse Mirror</title>
  <meta name="description" content="Poke a hanging sheet of mirror, and watch your cartoon reflection stretch, split and turn upside down.">
  <link rel="icon" href="icon.svg">
  %SCRIPTS%
  %STYLES%
</head>
<body></body>
</html>
