<!doctype html>
<html lang="en">
<head>
  <meta charset="utf-8">
  <meta name="viewport" content="width=device-width, initial-scale=1">
  <meta name="description" content="Grow a landscape from postage stamps, then tear off pieces of it to mail to collectors.">
  <link rel="icon" href="/icon.svg">
  <title>A Country of Stamps</title>
  %SCRIPTS%
  %STYLES%
</head>
<body></body>
</html>
