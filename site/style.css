@import "stet/look";

@palette { color: #cf3a22 }

main {
  position: relative;
  display: flex;
  flex-direction: column;
  height: 100dvh;
  overflow: hidden;
}

.stage {
  flex: 1 1 0;
  width: 100%;
  min-height: 0;
}
