<!doctype html>
<html lang="en">
<head>
  <meta charset="utf-8">
  <meta name="viewport" content="width=device-width, initial-scale=1">
  <title>Shadows on the Tent</title>
  <meta name="description" content="Move a lantern around a hidden stack of blocks, and rebuild the stack from its shadows.">
  <meta name="theme-color" content="#0a0e28">
  <link rel="icon" href="/icon.svg">
  %SCRIPTS%
  %STYLES%
</head>
<body></body>
</html>
