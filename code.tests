expect hazard_in(`a < b; "</div>"; "<\/script>"`) is none
expect hazard_in("x</ScRiPt >") == "</script"
expect hazard_in("<!--<script>") == "<!--"
